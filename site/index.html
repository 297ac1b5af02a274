<!doctype html>
<html lang="en">
<head>
  <meta charset="utf-8">
  <meta name="viewport" content="width=device-width, initial-scale=1">
  <meta name="description" content="Mix legs, necks, wings and ears into a balloon creature, and get the order of twists that makes it.">
  <link rel="icon" href="/icon.svg">
  <title>Balloon Animal Inventor</title>
  %SCRIPTS%
  %STYLES%
</head>
<body></body>
</html>
