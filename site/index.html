<!doctype html>
<html lang="en">
<head>
  <meta charset="utf-8">
  <meta name="viewport" content="width=device-width, initial-scale=1">
  <title>Overheard: hotels by guest evidence</title>
  <meta name="description" content="Find a hotel by what its guests wrote, and not by what its brochure says.">
  %SCRIPTS%
  %STYLES%
</head>
<body></body>
</html>
