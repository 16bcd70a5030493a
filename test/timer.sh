# The scripts that time $PROGRAM read this file in. It isn't a test of its own.

# Runs the program with these arguments, saves its report in the file out, and prints how long it
# took. The design may pass or fail. The time is the processor's, since other work on the machine
# hardly changes that.
milliseconds_to_run() {
  ("$PROGRAM" "$@" > out || [ $? = 1 ]; times > spent)
  awk -F '[ms]' 'NR == 2 { printf "%d", ($1 * 60 + $2) * 1000 }' spent
}
