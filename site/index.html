<!doctype html>
<html lang="en">
<head>
  <meta charset="utf-8">
  <meta name="viewport" content="width=device-width, initial-scale=1">
  <title>Who Eats Whom Up North</title>
  <meta name="description" content="An Arctic food web for a classroom to build and to ask questions of.">
  <link rel="icon" href="pictures/seal.svg">
  %SCRIPTS%
  %STYLES%
</head>
<body></body>
</html>
