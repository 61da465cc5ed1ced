#!/bin/sh
# Tests the output and exit codes of the built program, $PROGRAM. It runs in an empty folder.
set -eu

# Runs a command, saves what it prints in the files out and err, and checks its exit code.
expect_exit() {
  expected_code=$1
  shift
  code=0
  "$@" > out 2> err || code=$?
  if [ "$code" != "$expected_code" ]; then
    echo "$*: expected exit code $expected_code, but got $code: $(cat err)"
    exit 1
  fi
}

expect_text() {
  grep -qF -- "$2" "$1" || { echo "expected '$2' in $1, but got: $(cat "$1")"; exit 1; }
}

add_script() {
  printf "$2" > "stage$1"
  chmod +x "stage$1"
}

mkdir -p stage/etc stage/bin
add_script /etc/start '#!/bin/sh\ntouch ran\n'

# This machine has a /bin/sh, and no link or `..` reaches it.
expect_exit 1 "$PROGRAM" stage
expect_text out "FAILS: /bin/sh doesn't exist"
ln -s ../../../../../../../../../../bin/dash stage/bin/sh
expect_exit 1 "$PROGRAM" stage
expect_text out "FAILS: /bin/dash doesn't exist"

# A real program needs its loader staged too.
cp /bin/sh stage/bin/dash
expect_exit 1 "$PROGRAM" stage
expect_text out 'Missing loader (1)'
loader=$(sed -n 's/.*it needs the loader //p' out)
cp -L --parents "$loader" stage

# And its libraries.
expect_exit 1 "$PROGRAM" stage
expect_text out 'Missing library (1)'
cp -L --parents $(ldd /bin/sh | sed -n 's/.* => \(.*\) (.*/\1/p') stage

# A stage may be named by a link, and a pipe in it doesn't block the survey.
mkfifo stage/etc/pipe
ln -s stage alias
expect_exit 0 "$PROGRAM" alias
expect_text out '1 script: 1 will start'
test ! -e ran

ln -s gone stage/etc/S99kiosk
expect_exit 3 "$PROGRAM" stage
expect_text out /etc/S99kiosk

# Names needn't be UTF-8.
odd=$(printf '\377')
add_script "/etc/$odd" '#!/bin/\376\n'
expect_exit 1 "$PROGRAM" stage
expect_text out '/etc/\xff begins #!/bin/\xfe'
ln -s sh "stage/bin/$(printf '\376')"
expect_exit 0 "$PROGRAM" stage "/etc/$odd"

# Nor do units and environment files lead out of the stage, and a service isn't run either.
units=stage/etc/systemd/system
expect_exit 2 "$PROGRAM" stage --boot
expect_text err default.target
mkdir -p "$units/default.target.wants"
touch "$units/default.target" "$units/default.target.wants/a.service"
printf '[Service]\nExecStart=/etc/start\nEnvironmentFile=-/etc/pipe\n' > outside
ln -s "$PWD/outside" "$units/a.service"
expect_exit 1 "$PROGRAM" stage --boot
expect_text out 'Missing unit (1)'
ln -sf "../../../../../../$odd" "$units/a.service"
mv outside "stage/$odd"
expect_exit 0 "$PROGRAM" stage --boot --all
expect_text out '/\xff line 2 starts /etc/start'
test ! -e ran
echo 'EnvironmentFile=/etc/pipe' >> "stage/$odd"
expect_exit 3 "$PROGRAM" stage --boot
expect_text out "UNKNOWN: /etc/pipe isn't a regular file"
echo 'EnvironmentFile=/../../../../../../etc/passwd' >> "stage/$odd"
expect_exit 1 "$PROGRAM" stage --boot
expect_text out "FAILS: /etc/passwd doesn't exist"

expect_exit 2 "$PROGRAM" missing
expect_text err 'no such file or folder'

expect_exit 0 "$PROGRAM" --help
expect_text out usage
