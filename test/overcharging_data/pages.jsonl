{"id":"0664a2870d63286a4e1109f8c03ea3d5","title":"Open","organizer":"m0664a28704ea4e752ae453e7845dfd82","revision":1,"status":"ready","games":["0664a2870af9f8522e9f2b3191c2f70c","0664a2870bcce8ab1948b9365737b992","0664a2870c9420842adc801da90b0c93"],"contents":[{"id":"0664a28707bdd8fbb2bc5717b4bd5800","title":"Moss","developer":"m0664a28704ea4e752ae453e7845dfd82"},{"id":"0664a2870888f8508886f66f079d84b6","title":"Fern","developer":"m0664a28704ea4e752ae453e7845dfd82"},{"id":"0664a287095be831c541506cc0e58e76","title":"Maps","developer":"m0664a28704ea4e752ae453e7845dfd82"},{"id":"0664a2870a2708ed2646fdb0adba5c62","title":"Music","developer":"m0664a28704ea4e752ae453e7845dfd82"},{"id":"0664a2870c9420842adc801da90b0c93","title":"Kite","developer":"m0664a28705bdd99c59581d4902bf2edd"},{"id":"0664a2870af9f8522e9f2b3191c2f70c","title":"Pack","developer":"m0664a28704ea4e752ae453e7845dfd82"},{"id":"0664a2870bcce8ab1948b9365737b992","title":"Complete","developer":"m0664a28704ea4e752ae453e7845dfd82"}],"discount":0,"fee":3000,"prices":[{"currency":"USD","subtotal":4600,"price":4600,"fee":1380}],"developers":[{"id":"m0664a28704ea4e752ae453e7845dfd82","name":"ann","share":5000,"earnings":[{"currency":"USD","full":1610,"lowest":98,"lowest_when_owning":["0664a28707bdd8fbb2bc5717b4bd5800","0664a2870888f8508886f66f079d84b6","0664a287095be831c541506cc0e58e76","0664a2870a2708ed2646fdb0adba5c62"]}],"consents":true,"answer":{"kind":"accept","revision":1,"conditions":[{"type":"own_games","games":["0664a28707bdd8fbb2bc5717b4bd5800","0664a2870888f8508886f66f079d84b6","0664a287095be831c541506cc0e58e76","0664a2870a2708ed2646fdb0adba5c62","0664a2870af9f8522e9f2b3191c2f70c","0664a2870bcce8ab1948b9365737b992"]},{"type":"sold_in","currencies":["USD"]},{"type":"share","share":5000},{"type":"payouts","currency":"USD","full":1610,"lowest":98}],"unmet":[]}},{"id":"m0664a28705bdd99c59581d4902bf2edd","name":"bo","share":5000,"earnings":[{"currency":"USD","full":1610,"lowest":700,"lowest_when_owning":["0664a28707bdd8fbb2bc5717b4bd5800","0664a2870888f8508886f66f079d84b6","0664a287095be831c541506cc0e58e76","0664a2870a2708ed2646fdb0adba5c62","0664a2870bcce8ab1948b9365737b992"]}],"consents":true,"answer":{"kind":"accept","revision":1,"conditions":[{"type":"own_games","games":["0664a2870c9420842adc801da90b0c93"]},{"type":"sold_in","currencies":["USD"]},{"type":"share","share":5000},{"type":"payouts","currency":"USD","full":1610,"lowest":700}],"unmet":[]}}]}
{"id":"0664a2870e3a0033dd57065112450b1a","title":"Launched","organizer":"m0664a28704ea4e752ae453e7845dfd82","revision":1,"status":"launched","approval":{"by":"m0664a286e67a3887e19f1a3ef24ee096","at":"2027-01-09T12:51:13.627Z"},"games":["0664a2870af9f8522e9f2b3191c2f70c","0664a2870bcce8ab1948b9365737b992","0664a2870c9420842adc801da90b0c93"],"contents":[{"id":"0664a28707bdd8fbb2bc5717b4bd5800","title":"Moss","developer":"m0664a28704ea4e752ae453e7845dfd82"},{"id":"0664a2870888f8508886f66f079d84b6","title":"Fern","developer":"m0664a28704ea4e752ae453e7845dfd82"},{"id":"0664a287095be831c541506cc0e58e76","title":"Maps","developer":"m0664a28704ea4e752ae453e7845dfd82"},{"id":"0664a2870a2708ed2646fdb0adba5c62","title":"Music","developer":"m0664a28704ea4e752ae453e7845dfd82"},{"id":"0664a2870c9420842adc801da90b0c93","title":"Kite","developer":"m0664a28705bdd99c59581d4902bf2edd"},{"id":"0664a2870af9f8522e9f2b3191c2f70c","title":"Pack","developer":"m0664a28704ea4e752ae453e7845dfd82"},{"id":"0664a2870bcce8ab1948b9365737b992","title":"Complete","developer":"m0664a28704ea4e752ae453e7845dfd82"}],"discount":0,"fee":3000,"prices":[{"currency":"USD","subtotal":4600,"price":4600,"fee":1380}],"developers":[{"id":"m0664a28704ea4e752ae453e7845dfd82","name":"ann","share":5000,"earnings":[{"currency":"USD","full":1610,"lowest":98,"lowest_when_owning":["0664a28707bdd8fbb2bc5717b4bd5800","0664a2870888f8508886f66f079d84b6","0664a287095be831c541506cc0e58e76","0664a2870a2708ed2646fdb0adba5c62"]}],"consents":true,"answer":{"kind":"accept","revision":1,"conditions":[{"type":"own_games","games":["0664a28707bdd8fbb2bc5717b4bd5800","0664a2870888f8508886f66f079d84b6","0664a287095be831c541506cc0e58e76","0664a2870a2708ed2646fdb0adba5c62","0664a2870af9f8522e9f2b3191c2f70c","0664a2870bcce8ab1948b9365737b992"]},{"type":"sold_in","currencies":["USD"]},{"type":"share","share":5000},{"type":"payouts","currency":"USD","full":1610,"lowest":98}],"unmet":[]}},{"id":"m0664a28705bdd99c59581d4902bf2edd","name":"bo","share":5000,"earnings":[{"currency":"USD","full":1610,"lowest":700,"lowest_when_owning":["0664a28707bdd8fbb2bc5717b4bd5800","0664a2870888f8508886f66f079d84b6","0664a287095be831c541506cc0e58e76","0664a2870a2708ed2646fdb0adba5c62","0664a2870bcce8ab1948b9365737b992"]}],"consents":true,"answer":{"kind":"accept","revision":1,"conditions":[{"type":"own_games","games":["0664a2870c9420842adc801da90b0c93"]},{"type":"sold_in","currencies":["USD"]},{"type":"share","share":5000},{"type":"payouts","currency":"USD","full":1610,"lowest":700}],"unmet":[]}}]}
{"id":"0664a2870fff20bc88d52527775425d6","title":"Plain","organizer":"m0664a28704ea4e752ae453e7845dfd82","revision":1,"status":"launched","approval":{"by":"m0664a286e67a3887e19f1a3ef24ee096","at":"2027-01-09T12:51:13.744Z"},"games":["0664a28707bdd8fbb2bc5717b4bd5800","0664a2870f246009ab624e6b525420ab"],"contents":[{"id":"0664a28707bdd8fbb2bc5717b4bd5800","title":"Moss","developer":"m0664a28704ea4e752ae453e7845dfd82"},{"id":"0664a2870f246009ab624e6b525420ab","title":"Kite","developer":"m0664a28705bdd99c59581d4902bf2edd"}],"discount":0,"fee":3000,"prices":[{"currency":"USD","subtotal":2000,"price":2000,"fee":600}],"developers":[{"id":"m0664a28704ea4e752ae453e7845dfd82","name":"ann","share":5000,"earnings":[{"currency":"USD","full":700,"lowest":700,"lowest_when_owning":[]}],"consents":true,"answer":{"kind":"accept","revision":1,"conditions":[{"type":"own_games","games":["0664a28707bdd8fbb2bc5717b4bd5800"]},{"type":"sold_in","currencies":["USD"]},{"type":"share","share":5000},{"type":"payouts","currency":"USD","full":700,"lowest":700}],"unmet":[]}},{"id":"m0664a28705bdd99c59581d4902bf2edd","name":"bo","share":5000,"earnings":[{"currency":"USD","full":700,"lowest":700,"lowest_when_owning":[]}],"consents":true,"answer":{"kind":"accept","revision":1,"conditions":[{"type":"own_games","games":["0664a2870f246009ab624e6b525420ab"]},{"type":"sold_in","currencies":["USD"]},{"type":"share","share":5000},{"type":"payouts","currency":"USD","full":700,"lowest":700}],"unmet":[]}}]}
