<!doctype html>
<html lang="en">
<head>
  <meta charset="utf-8">
  <meta name="viewport" content="width=device-width, initial-scale=1">
  <title>Under the Announcer's Voice</title>
  <meta name="description" content="Keep a song running in your head while an announcer talks over it, then say whether it came back at the right place.">
  %SCRIPTS%
  %STYLES%
</head>
<body></body>
</html>
