<!doctype html>
<html lang="en">
<head>
  <meta charset="utf-8">
  <meta name="viewport" content="width=device-width, initial-scale=1">
  <title>Draw the Baby Too</title>
  <meta name="description" content="Draw a grown animal, tap its head, and get its whole family.">
  %SCRIPTS%
  %STYLES%
</head>
<body></body>
</html>
