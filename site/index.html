<!doctype html>
<html lang="en">
<head>
  <meta charset="utf-8">
  <meta name="viewport" content="width=device-width, initial-scale=1">
  <title>Someone Stays With the Calf</title>
  <meta name="description" content="Follow a sperm whale family, and stagger their dives and naps so that the baby always has company.">
  <meta name="theme-color" content="#0a1a2b">
  <link rel="icon" href="/icon.svg">
  %SCRIPTS%
  %STYLES%
</head>
<body></body>
</html>
