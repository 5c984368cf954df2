<!doctype html>
<html lang="en">
<head>
  <meta charset="utf-8">
  <meta name="viewport" content="width=device-width, initial-scale=1">
  <meta name="description" content="A book outline that knows where each idea is introduced, and how far a section can safely move.">
  <title>Explain It Before Using It</title>
  %SCRIPTS%
  %STYLES%
</head>
<body></body>
</html>
