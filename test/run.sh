#!/bin/sh
# Tests the output and exit codes of the built program, $PROGRAM. It runs in an empty folder.
set -eu
export USER=ann

# Runs a command, saves what it prints in the files out and err, and checks its exit code.
expect_exit() {
  expected_code=$1
  shift
  code=0
  "$@" > out 2> err || code=$?
  if [ "$code" != "$expected_code" ]; then
    echo "$*: expected exit code $expected_code, but got $code: $(cat err)"
    exit 1
  fi
}

expect_text() {
  grep -qF -- "$2" "$1" || { echo "expected '$2' in $1, but got: $(cat "$1")"; exit 1; }
}

printf 'Host db\n  User dba\n' > config
expect_exit 0 "$PROGRAM" -F config explain db
expect_text out 'User dba (config:2)'

expect_exit 2 "$PROGRAM" -F missing explain db
expect_text err 'no such file or folder'

expect_exit 0 "$PROGRAM" --help
expect_text out usage

# Dotfile managers link both files and folders into ~/.ssh, and some comments are in Latin-1.
mkdir -p home/.ssh dotfiles/conf.d
printf '# caf\351\r\nInclude conf.d/*\r\nUser late\r\n' > dotfiles/config
echo 'User early' > dotfiles/user
ln -s ../user dotfiles/conf.d/user
ln -s ../gone dotfiles/conf.d/dangling
ln -s "$PWD/dotfiles/config" "$PWD/dotfiles/conf.d" home/.ssh/
echo db > hosts
expect_exit 1 env HOME="$PWD/home" "$PROGRAM" check hosts
expect_text out 'config:3: shadowed: User late'
expect_text out 'conf.d/user:1), for db'

# The inventory may come from a pipe, and no command in the configuration is run.
printf 'Match exec "touch ran"\n  ProxyCommand touch ran\n' > config
echo db | expect_exit 0 "$PROGRAM" -F config check /dev/stdin
echo db | expect_exit 0 "$PROGRAM" -F config diff config /dev/stdin
test ! -e ran

# A report that can't be written doesn't pass for a clean one.
if [ -w /dev/full ]; then
  expect_exit 3 sh -c '"$PROGRAM" -F config check hosts > /dev/full'
  expect_exit 3 sh -c '"$PROGRAM" -F config diff config hosts > /dev/full'
fi

# With no $USER, the local user is the account's name.
: > config
if grep -q "^[^:]*:[^:]*:$(id -u):" /etc/passwd; then
  expect_exit 0 env -u USER "$PROGRAM" -F config explain db
  expect_text out "db is $(id -un)@db"
fi

# Each line that the README's examples print is in the README.
project=$(dirname "$0")/..
cp -R "$project/example" .
expect_exit 1 "$PROGRAM" -F example/config --ssh-dir example check example/hosts --policy example/policy
while read -r line; do expect_text "$project/README.md" "$line"; done < out
expect_exit 1 "$PROGRAM" -F example/config --ssh-dir example check example/hosts --policy example/policy \
  --only '@databases,!db1*'
while read -r line; do expect_text "$project/README.md" "$line"; done < out
expect_exit 0 "$PROGRAM" -F example/config --ssh-dir example explain db1.prod
while read -r line; do expect_text "$project/README.md" "$line"; done < out
cp -R example new
mv new/conf.d/10-defaults.conf new/conf.d/90-defaults.conf
expect_exit 1 "$PROGRAM" -F new/config --ssh-dir new diff example/config example/hosts
while read -r line; do expect_text "$project/README.md" "$line"; done < out
