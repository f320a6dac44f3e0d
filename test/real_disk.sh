#!/bin/sh
# Runs the built program, $PROGRAM, in an empty folder, on what a simulated disk can't show.
set -eu

printf 'right R AY1 T\nwrite R AY1 T\n' > sounds
printf 'cfg config\nusr user\ninc include\ndb database\n' > short
sayable() { "$PROGRAM" "$@" --sounds sounds --abbreviations short; }
snapshot() { find "$1" -printf '%p %y %i %m %T@ %C@ %l\n' | sort; }
fail() { echo "$1"; exit 1; }

# A script still runs, and a renamed file is the same file.
mkdir -p tree/inc outside
printf '#!/bin/sh\n. ./inc/usr_cfg.sh\necho "$greeting"\n' > tree/run
echo 'greeting=hello' > tree/inc/usr_cfg.sh
echo data > tree/old_db
chmod 751 tree/run tree/old_db
identity=$(stat -c '%i %a %Y' tree/old_db)

# A pipe isn't opened, a link isn't followed, and a name needn't be UTF-8.
mkfifo tree/db_pipe
echo old_db > outside/db
ln -s ../outside tree/db_elsewhere
ln -s nowhere tree/db_broken
odd=$(printf '\377')
touch "tree/$odd db" "tree/-$odd cfg"
echo "-$odd cfg" > tree/list

snapshot tree > before
sayable tree --dry-run > preview
snapshot tree | cmp - before || fail "the dry run changed something"
sayable tree > report
cmp preview report || fail "the dry run showed something else"

[ "$(cd tree && ./run)" = hello ] || fail "the script broke"
[ "$(cat tree/include/user_config.sh)" = greeting=hello ] || fail "the links lead elsewhere"
[ "$(stat -c '%i %a %Y' tree/old_database)" = "$identity" ] || fail "it's another file"
[ -p tree/database_pipe ] || fail "the pipe wasn't renamed"
[ "$(readlink tree/database_broken)" = nowhere ] || fail "the broken link wasn't renamed"
[ -f tree/database_elsewhere/db ] || fail "it went outside the tree"
[ -f "tree/$odd database" ] || fail "the odd name wasn't renamed"
[ "$(readlink "tree/-$odd config")" = "-$odd cfg" ] || fail "the odd name wasn't linked"

snapshot tree > finished
[ -z "$(sayable tree)" ] || fail "the second run found more to do"
snapshot tree | cmp - finished || fail "the second run changed something"

# A list may come down a pipe.
mkdir pair
touch pair/right pair/write
echo '5 right' | sayable pair --usage /dev/stdin > report
[ -f pair/write_2 ] || fail "the usage list wasn't followed"

# A change that can't be printed is still on record.
mkdir unprinted
touch unprinted/cfg
sayable unprinted > /dev/full 2> errors && fail "the lost output went unnoticed"
grep -q 'rename cfg to config' errors || fail "the old name is on no record"

# A path may be longer than the system's limit of 4,096 bytes.
mkdir -p "deep/$(yes cfg_folder | head -n 500 | tr '\n' /)"
sayable deep --dry-run > preview
sayable deep > report
cmp preview report || fail "the dry run of the deep tree showed something else"
[ "$(wc -l < report)" = 500 ] || fail "the deep tree wasn't finished"
[ "$(find deep -name config_folder | wc -l)" = 500 ] || fail "the deep tree wasn't renamed"
rm -r deep
