<!doctype html>
<html lang="en">
<head>
  <meta charset="utf-8">
  <meta name="viewport" content="width=device-width, initial-scale=1">
  <meta name="description" content="Run an accounts office for a quarter, and chase only the invoices that won't clear by themselves.">
  <title>Invoices on Hold</title>
  %SCRIPTS%
  %STYLES%
</head>
<body></body>
</html>
