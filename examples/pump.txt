# A pump's readings, a day to an object. Each day links to the one before.
new pump 1 0
root pump
new monday 1 700000
new tuesday 1 700000
link tuesday 0 monday
new wednesday 1 700000
link wednesday 0 tuesday
link pump 0 wednesday
pause

# Monday expires. Tuesday's server still has the link to it, on a page that's now stale.
unlink tuesday 0
pause
