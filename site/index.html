<!doctype html>
<html lang="en">
<head>
  <meta charset="utf-8">
  <meta name="viewport" content="width=device-width, initial-scale=1">
  <title>Counting Back the Change</title>
  <meta name="description" content="A cash handling drill at an outback roadhouse where the register is down.">
  %SCRIPTS%
  %STYLES%
</head>
<body></body>
</html>
