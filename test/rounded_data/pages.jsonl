{"id":"0664a4936cf348c948104d2d26966e80","title":"Large","organizer":"m0664a493689982302c27cf7e4aa7648e","revision":1,"status":"ready","overcharges":false,"games":["0664a4936bddf0825080ec1711565396","0664a4936c9d581c90b7d80150ea0c21"],"contents":[{"id":"0664a4936b84188a91ad8632b5cb6aeb","title":"Base","developer":"m0664a493689982302c27cf7e4aa7648e"},{"id":"0664a4936c3bb075c036f3d1d4af5c80","title":"Base","developer":"m0664a493694e54b6a52dd94a304aceee"},{"id":"0664a4936bddf0825080ec1711565396","title":"Edition","developer":"m0664a493689982302c27cf7e4aa7648e"},{"id":"0664a4936c9d581c90b7d80150ea0c21","title":"Edition","developer":"m0664a493694e54b6a52dd94a304aceee"}],"discount":0,"fee":3000,"prices":[{"currency":"IDR","subtotal":1850000000,"price":1850000000,"fee":555000000}],"price_changes":[],"developers":[{"id":"m0664a493689982302c27cf7e4aa7648e","name":"ann","share":1000,"earnings":[{"currency":"IDR","full":129500000,"lowest":3866281,"lowest_when_owning":["0664a4936b84188a91ad8632b5cb6aeb"],"free":[]}],"consents":true,"answer":{"kind":"accept","revision":1,"conditions":[{"type":"own_games","games":["0664a4936b84188a91ad8632b5cb6aeb","0664a4936bddf0825080ec1711565396"]},{"type":"sold_in","currencies":["IDR"]},{"type":"share","share":1000},{"type":"payouts","currency":"IDR","full":129500000,"lowest":3866281}],"unmet":[]}},{"id":"m0664a493694e54b6a52dd94a304aceee","name":"bo","share":9000,"earnings":[{"currency":"IDR","full":1165500000,"lowest":70000000,"lowest_when_owning":["0664a4936b84188a91ad8632b5cb6aeb","0664a4936c3bb075c036f3d1d4af5c80","0664a4936bddf0825080ec1711565396"],"free":[]}],"consents":true,"answer":{"kind":"accept","revision":1,"conditions":[{"type":"own_games","games":["0664a4936c3bb075c036f3d1d4af5c80","0664a4936c9d581c90b7d80150ea0c21"]},{"type":"sold_in","currencies":["IDR"]},{"type":"share","share":9000},{"type":"payouts","currency":"IDR","full":1165500000,"lowest":70000000}],"unmet":[]}}]}
{"id":"0664a4936e9d10b78a1a40bd2d2650b5","title":"Proposed","organizer":"m0664a493689982302c27cf7e4aa7648e","revision":1,"status":"ready","overcharges":false,"games":["0664a4936d93707fdd749c7450dc16e3","0664a4936de190aacac85fd1c26dece5","0664a4936e3b685866eeb58d2a928e79"],"contents":[{"id":"0664a4936d93707fdd749c7450dc16e3","title":"Moss","developer":"m0664a493689982302c27cf7e4aa7648e"},{"id":"0664a4936de190aacac85fd1c26dece5","title":"Kite","developer":"m0664a493694e54b6a52dd94a304aceee"},{"id":"0664a4936e3b685866eeb58d2a928e79","title":"Reed","developer":"m0664a4936a12e9e099f7e23a873dabf9"}],"discount":2000,"fee":3000,"prices":[{"currency":"USD","subtotal":4497,"price":3597,"fee":1079}],"price_changes":[],"developers":[{"id":"m0664a493689982302c27cf7e4aa7648e","name":"ann","share":4000,"earnings":[{"currency":"USD","full":1007,"lowest":980,"lowest_when_owning":["0664a4936e3b685866eeb58d2a928e79"],"free":[]}],"consents":true,"answer":{"kind":"accept","revision":1,"conditions":[{"type":"own_games","games":["0664a4936d93707fdd749c7450dc16e3"]},{"type":"sold_in","currencies":["USD"]},{"type":"share","share":4000},{"type":"payouts","currency":"USD","full":1007,"lowest":980}],"unmet":[]}},{"id":"m0664a493694e54b6a52dd94a304aceee","name":"bo","share":4000,"earnings":[{"currency":"USD","full":1007,"lowest":840,"lowest_when_owning":["0664a4936d93707fdd749c7450dc16e3","0664a4936e3b685866eeb58d2a928e79"],"free":[]}],"consents":true,"answer":{"kind":"proposal","revision":1,"conditions":[{"type":"own_games","games":["0664a4936de190aacac85fd1c26dece5"]},{"type":"sold_in","currencies":["USD"]},{"type":"share","share":4000},{"type":"payouts","currency":"USD","full":1007,"lowest":799}],"unmet":[],"proposed_shares":{"m0664a493689982302c27cf7e4aa7648e":3000,"m0664a493694e54b6a52dd94a304aceee":4000,"m0664a4936a12e9e099f7e23a873dabf9":3000}}},{"id":"m0664a4936a12e9e099f7e23a873dabf9","name":"cy","share":2000,"earnings":[{"currency":"USD","full":504,"lowest":466,"lowest_when_owning":["0664a4936d93707fdd749c7450dc16e3"],"free":[]}],"consents":true,"answer":{"kind":"accept","revision":1,"conditions":[{"type":"own_games","games":["0664a4936e3b685866eeb58d2a928e79"]},{"type":"sold_in","currencies":["USD"]},{"type":"share","share":2000},{"type":"payouts","currency":"USD","full":504,"lowest":466}],"unmet":[]}}]}
