<!doctype html>
<html lang="en">
<head>
  <meta charset="utf-8">
  <meta name="viewport" content="width=device-width, initial-scale=1">
  <title>The Enormous Turnip</title>
  <meta name="description" content="Grow one colossal turnip without splitting its skin, and see how many relatives it takes to pull it up.">
  <link rel="icon" href="/turnip.svg">
  %SCRIPTS%
  %STYLES%
</head>
<body></body>
</html>
