{"items":[{"number":1,"outcome":{"kind":"drawn","judge":"a","deck":1,"skipped":[]},"conflicted":[],"filing":{"case_type":"civil","plaintiffs":["Tom Ray"],"defendants":["Zed Corporation"],"lawyers":[]},"entered":{"by":"tia","at":"2027-01-07T11:11:31.180Z"}},{"number":2,"outcome":{"kind":"drawn","judge":"a","deck":1,"skipped":[]},"conflicted":[],"filing":{"case_type":"civil","plaintiffs":["Oak"],"defendants":["Ann Lee","All Other Occupants"],"lawyers":[]},"entered":{"by":"tia","at":"2027-01-07T11:11:31.181Z"}}],"next":null}