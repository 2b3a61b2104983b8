<!doctype html>
<html lang="en">
<head>
  <meta charset="utf-8">
  <meta name="viewport" content="width=device-width, initial-scale=1">
  <title>Down Through the Sponge</title>
  <meta name="description" content="Run, wall-jump and dash through a fractal sponge, and shrink to stay ahead of the drill.">
  <meta name="theme-color" content="#0d0b1c">
  <link rel="icon" href="/icon.svg">
  %SCRIPTS%
  %STYLES%
</head>
<body></body>
</html>
