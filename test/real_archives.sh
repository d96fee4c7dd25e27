#!/bin/sh
# Packs one folder in each way that real tools do, and checks that they all land in one place.
set -e

LEAD_NAME=lead LEAD_PASSWORD='a long password' "$PROGRAM" > server.log 2>&1 &
server=$!
trap 'kill $server' EXIT
curl -fsS --retry 30 --retry-connrefused --retry-delay 1 -o /dev/null "$URL/healthz" 2> /dev/null

token=$(curl -fsS "$URL/login" -d name=lead -d 'password=a long password' |
  sed 's/.*"token":"\([^"]*\)".*/\1/')
api() {
  route=$1
  shift
  curl -fsS -H "Authorization: Bearer $token" "$URL$route" "$@"
}
upload() { api "/$1s?name=$2" --data-binary @- -o "$2.json"; }

# The path is too long for a tar header's name field, so each format has to use its own extension.
deep=src/$(printf 'd%.0s' $(seq 90))/$(printf 'e%.0s' $(seq 40))
mkdir -p "laptop/kite/$deep"
printf 'fly\nland\n' > "laptop/kite/$deep/café.c"
printf 'Kite\n' > laptop/kite/README
ln laptop/kite/README laptop/kite/README.txt
ln -s README laptop/kite/link

tar -c -C laptop/kite --format=gnu --label=backup . | upload folder gnu
tar -c -C laptop --format=pax kite | upload folder pax
tar -c --format=ustar --mtime=1990-01-01 laptop/kite | upload folder ustar

git init -q --bare history
git --git-dir=history --work-tree=laptop/kite add -A
git --git-dir=history archive --format=tar.gz --prefix=kite-1.0/ "$(git --git-dir=history write-tree)" |
  gunzip | upload release 1.0

printf 'loop the loop\n' >> "laptop/kite/$deep/café.c"
tar -c -C laptop/kite . | upload folder last

same_as() { sed 's/.*"same_as"//' "$1.json" | grep -o '"name":"[^"]*' | cut -d '"' -f 4 | paste -s -d ' '; }
[ "$(same_as ustar)" = 'gnu pax' ]
[ "$(same_as 1.0)" = 'gnu pax ustar' ]
[ "$(same_as last)" = '' ]

api /tree/drawing > drawn
diff - drawn << 'END'
release 1.0 = folder gnu = folder pax = folder ustar
└── folder last  (1 file, lines +1 -0)  * unreleased: 1 file, 1 line
END

# Where the project's folder is a symbolic link, tar packs the link alone unless it starts inside.
for laptop in one two; do
  mkdir -p "$laptop/real"
  echo "$laptop" > "$laptop/real/a.c"
  ln -s real "$laptop/kite"
  tar -c -C "$laptop" kite |
    curl -sS -H "Authorization: Bearer $token" "$URL/folders?name=$laptop" --data-binary @- |
    grep -q only_links
  tar -c -C "$laptop/kite" . | upload folder "$laptop"
  [ "$(same_as "$laptop")" = '' ]
done
