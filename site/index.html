<!doctype html>
<html lang="en">
<head>
  <meta charset="utf-8">
  <meta name="viewport" content="width=device-width, initial-scale=1">
  <title>One Row of Shell</title>
  <meta name="description" content="Breed sea snails that print their patterns one row at a time.">
  %SCRIPTS%
  %STYLES%
</head>
<body></body>
</html>
