<!doctype html>
<html lang="en">
<head>
  <meta charset="utf-8">
  <meta name="viewport" content="width=device-width, initial-scale=1">
  <title>The Family Word Quilt</title>
  <meta name="description" content="A word puzzle: spell each child from its parents’ letters, and carry four heirlooms down the generations.">
  <link rel="icon" href="/icon.svg">
  %SCRIPTS%
  %STYLES%
</head>
<body></body>
</html>
