<!doctype html>
<html lang="en">
<head>
  <meta charset="utf-8">
  <meta name="viewport" content="width=device-width, initial-scale=1">
  <title>Moor the Floating Islands</title>
  <meta name="description" content="A puzzle. Drag and spin drifting islands until every rope bridge reaches its two posts.">
  <link rel="icon" href="/icon.svg">
  %SCRIPTS%
  %STYLES%
</head>
<body></body>
</html>
