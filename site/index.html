<!doctype html>
<html lang="en">
<head>
  <meta charset="utf-8">
  <meta name="viewport" content="width=device-width, initial-scale=1">
  <title>Grind and Sieve Loop</title>
  <meta name="description" content="Balance a spice mill’s regrinding loop, and find the grinder setting and the screen that do your job and keep the most aroma.">
  <link rel="icon" href="/icon.svg">
  %SCRIPTS%
  %STYLES%
</head>
<body></body>
</html>
