<!doctype html>
<html lang="en">
<head>
  <meta charset="utf-8">
  <meta name="viewport" content="width=device-width, initial-scale=1">
  <title>Raking a Survey's Weights</title>
  <meta name="description" content="Adjust survey weights to population totals one trait at a time, and watch each correction disturb the last.">
  %SCRIPTS%
  %STYLES%
</head>
<body></body>
</html>
