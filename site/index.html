<!doctype html>
<html lang="en">
<head>
  <meta charset="utf-8">
  <meta name="viewport" content="width=device-width, initial-scale=1">
  <title>The Flying Splice</title>
  <meta name="description" content="A one-button game. Join a fresh roll of paper to a press that's running at full speed.">
  %SCRIPTS%
  %STYLES%
</head>
<body></body>
</html>
