# Made the data that test/overcharging_data.stet opens. Run it here, with a build of db6c312:
#     sh make.sh PROGRAM
. ../start_earlier_build.sh

# Takes its developer's token, its title, its price in cents, and the ids of what it includes.
game() {
  token=$1 title=$2 cents=$3
  shift 3
  includes=$(jq -nc '$ARGS.positional' --args "$@")
  send POST $token /games '{"title":"'$title'","prices":{"USD":'$cents'},"includes":'$includes'}' |
    jq -r .id
}

# Takes its title and the ids of its games. Ann drafts it, and she and Bo accept it.
bundle() {
  title=$1
  shift
  id=$(send POST $ann /bundles '{"title":"'$title'","currencies":["USD"],"discount":0,
    "games":'$(jq -nc '$ARGS.positional' --args "$@")',
    "shares":{"'$ann_id'":5000,"'$bo_id'":5000}}' | jq -r .id)
  for token in $ann $bo; do send POST $token /bundles/$id/accept '{"revision":1}' >/dev/null; done
  echo $id
}

launch() { send POST $boss /bundles/$1/launch '{"revision":1}' >/dev/null; }

ann_id=$(enter /join ann id); ann=$(enter /login ann token)
bo_id=$(enter /join bo id); bo=$(enter /login bo token)
enter /join cy id >/dev/null
boss=$(enter /login boss token)

moss=$(game $ann Moss 1000); fern=$(game $ann Fern 1000)
maps=$(game $ann Maps 1000); music=$(game $ann Music 1000)
pack=$(game $ann Pack 1200 $moss $fern); complete=$(game $ann Complete 3000 $moss $maps $music)
kite=$(game $bo Kite 1000)

open=$(bundle Open $pack $complete $kite)
launched=$(bundle Launched $pack $complete $kite)
launch $launched

# This has a Kite of its own, so that the cut doesn't reach the open bundle when that's revised.
kite=$(game $bo Kite 1000)
plain=$(bundle Plain $moss $kite)
launch $plain
send PUT $bo /games/$kite/prices '{"prices":{"USD":500}}' >/dev/null

for id in $open $launched $plain; do send GET $boss /bundles/$id ''; echo; done >pages.jsonl
