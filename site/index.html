<!doctype html>
<html lang="en">
<head>
  <meta charset="utf-8">
  <meta name="viewport" content="width=device-width, initial-scale=1">
  <title>Following the Grass Uphill</title>
  <meta name="description" content="Lead a yak herd up a mountain, keeping pace with the spring.">
  %SCRIPTS%
  %STYLES%
</head>
<body></body>
</html>
