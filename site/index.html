<!doctype html>
<html lang="en">
<head>
  <meta charset="utf-8">
  <meta name="viewport" content="width=device-width, initial-scale=1">
  <meta name="description" content="See every scholarship promise through graduation, and how many more the fund can safely make.">
  <title>Scholarship Promise Planner</title>
  %SCRIPTS%
  %STYLES%
</head>
<body></body>
</html>
