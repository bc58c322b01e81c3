<!doctype html>
<html lang="en">
<head>
  <meta charset="utf-8">
  <meta name="viewport" content="width=device-width, initial-scale=1">
  <title>Six Sided Frost Town</title>
  <meta name="description" content="Build a town of frost on a freezing soap bubble. Every tile is copied six ways, and each copy lands on different ground.">
  <meta name="theme-color" content="#050a19">
  <link rel="icon" href="/icon.svg">
  %SCRIPTS%
  %STYLES%
</head>
<body></body>
</html>
