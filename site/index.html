<!doctype html>
<html lang="en">
<head>
  <meta charset="utf-8">
  <meta name="viewport" content="width=device-width, initial-scale=1">
  <meta name="description" content="Combine exports from several versions of a questionnaire, and get a reason for every blank.">
  <title>Survey Blanks Sorted Out</title>
  %SCRIPTS%
  %STYLES%
</head>
<body></body>
</html>
