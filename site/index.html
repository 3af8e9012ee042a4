<!doctype html>
<html lang="en">
<head>
  <meta charset="utf-8">
  <meta name="viewport" content="width=device-width, initial-scale=1">
  <meta name="description" content="Couple railway cars so that their axles clack out straight beats, shuffles and gallops.">
  <title>Rail Joint Shuffle</title>
  %SCRIPTS%
  %STYLES%
</head>
<body></body>
</html>
