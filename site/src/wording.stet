// Puts cuts and readings into words.
import ./cut { Cut }

pub fn describe_jump(cut: Cut) -> Text {
  label = cut.outcome().label
  if cut.jump() == 0 { label } else { "{label} {cut.jump().abs()} beats" }
}
