# Made the data that test/rounded_data.stet opens. Run it here, with a build of commit 1f7c94b:
#     sh make.sh PROGRAM
. ../start_earlier_build.sh

# Takes its developer's token, its title, its currency, its price, and any game that it includes.
game() {
  send POST $1 /games '{"title":"'$2'","prices":{"'$3'":'$4'},"includes":['${5:+\"$5\"}']}' |
    jq -r .id
}

accept() { send POST $1 /bundles/$2/accept '{"revision":1}' >/dev/null; }

ann_id=$(enter /join ann id); ann=$(enter /login ann token)
bo_id=$(enter /join bo id); bo=$(enter /login bo token)
cy_id=$(enter /join cy id); cy=$(enter /login cy token)
boss=$(enter /login boss token)
for id in $ann_id $bo_id $cy_id; do send PUT $boss /developers/$id ''; done

anns=$(game $ann Edition IDR 950000000 $(game $ann Base IDR 900000000))
bos=$(game $bo Edition IDR 900000000 $(game $bo Base IDR 800000000))
large=$(send POST $ann /bundles '{"title":"Large","games":["'$anns'","'$bos'"],
  "currencies":["IDR"],"discount":0,"shares":{"'$ann_id'":1000,"'$bo_id'":9000}}' | jq -r .id)
accept $ann $large; accept $bo $large

moss=$(game $ann Moss USD 1999); kite=$(game $bo Kite USD 1499); reed=$(game $cy Reed USD 999)
proposed=$(send POST $ann /bundles '{"title":"Proposed","games":["'$moss'","'$kite'","'$reed'"],
  "currencies":["USD"],"discount":2000,
  "shares":{"'$ann_id'":4000,"'$bo_id'":4000,"'$cy_id'":2000}}' | jq -r .id)
accept $ann $proposed; accept $cy $proposed
send POST $bo /bundles/$proposed/proposal '{"revision":1,
  "shares":{"'$ann_id'":3000,"'$bo_id'":4000,"'$cy_id'":3000}}' >/dev/null

for id in $large $proposed; do send GET $boss /bundles/$id ''; echo; done >pages.jsonl
