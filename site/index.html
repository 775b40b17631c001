<!doctype html>
<html lang="en">
<head>
  <meta charset="utf-8">
  <meta name="viewport" content="width=device-width, initial-scale=1">
  <meta name="description" content="Tow a sonar, and read its shadows to tell a wreck's gold from rocks.">
  <title>Shadows on the Seabed</title>
  %SCRIPTS%
  %STYLES%
</head>
<body></body>
</html>
