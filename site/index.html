<!doctype html>
<html lang="en">
<head>
  <meta charset="utf-8">
  <meta name="viewport" content="width=device-width, initial-scale=1">
  <title>The Woven Pie Pen</title>
  <meta name="description" content="Draw any tangle over a cherry pie, watch it weave itself in pastry, and print the strips as cutting templates.">
  <link rel="icon" href="/icon.svg">
  %SCRIPTS%
  %STYLES%
</head>
<body></body>
</html>
