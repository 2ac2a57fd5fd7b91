<!doctype html>
<html lang="en">
<head>
  <meta charset="utf-8">
  <meta name="viewport" content="width=device-width, initial-scale=1">
  <title>Threads Between the Roots</title>
  <meta name="description" content="Draw roots, plant trees, and watch the sugar that they share thicken your threads into veins.">
  <meta name="theme-color" content="#17120f">
  <link rel="icon" href="/icon.svg">
  %SCRIPTS%
  %STYLES%
</head>
<body></body>
</html>
