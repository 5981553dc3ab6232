<!doctype html>
<html lang="en">
<head>
  <meta charset="utf-8">
  <meta name="viewport" content="width=device-width, initial-scale=1">
  <title>The Goose Revises History</title>
  <meta name="description" content="A small capture game whose written record can be amended with a borrowed quill.">
  <link rel="icon" href="/quill.svg">
  %SCRIPTS%
  %STYLES%
</head>
<body></body>
</html>
