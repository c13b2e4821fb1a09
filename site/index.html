<!doctype html>
<html lang="en">
<head>
  <meta charset="utf-8">
  <meta name="viewport" content="width=device-width, initial-scale=1">
  <title>Rain That Draws</title>
  <meta name="description" content="Draw on a puddle, and watch the rings of a shower line up into your picture.">
  <meta name="theme-color" content="#071119">
  %SCRIPTS%
  %STYLES%
</head>
<body></body>
</html>
