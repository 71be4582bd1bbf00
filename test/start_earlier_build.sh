# The opening of each make.sh. It starts the build that's named by $1 on an empty store, and copies
# that into store/ when the script ends.
set -e
DATA=$(mktemp -d) PORT=${PORT:-8080}
export DATA PORT
ADMIN_NAME=boss ADMIN_PASSWORD='a long password' "$1" &
server=$!
trap 'kill $server; wait $server; cp "$DATA"/state.[01] "$DATA"/state.end store/; rm -r "$DATA"' EXIT
sleep 2

send() { curl -sf -X "$1" "127.0.0.1:$PORT$3" -H "Authorization: Bearer $2" --json "$4"; }
enter() {
  curl -sf "127.0.0.1:$PORT$1" --json '{"name":"'$2'","password":"a long password"}' | jq -r ".$3"
}
