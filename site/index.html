<!doctype html>
<html lang="en">
<head>
  <meta charset="utf-8">
  <meta name="viewport" content="width=device-width, initial-scale=1">
  <meta name="description" content="Lead a household in an ancient town of rooftop doors. Each life that you play becomes an ancestor who advises the next.">
  <link rel="icon" href="/icon.svg">
  <title>Advice from Under the Floor</title>
  %SCRIPTS%
  %STYLES%
</head>
<body></body>
</html>
