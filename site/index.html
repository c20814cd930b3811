<!doctype html>
<html lang="en">
<head>
  <meta charset="utf-8">
  <meta name="viewport" content="width=device-width, initial-scale=1">
  <meta name="description" content="Zoom from a proton to the cosmic web, and see what your own things stand beside at true scale.">
  <title>The Ladder of Sizes</title>
  %SCRIPTS%
  %STYLES%
</head>
<body></body>
</html>
