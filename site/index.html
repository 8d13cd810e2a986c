<!doctype html>
<html lang="en">
<head>
  <meta charset="utf-8">
  <meta name="viewport" content="width=device-width, initial-scale=1">
  <title>The Accidental Grain</title>
  <meta name="description" content="Gather, swirl and resow a wild grass for a hundred seasons, and see it turn into a crop without your ever choosing a parent.">
  <link rel="icon" href="/icon.svg">
  %SCRIPTS%
  %STYLES%
</head>
<body></body>
</html>
