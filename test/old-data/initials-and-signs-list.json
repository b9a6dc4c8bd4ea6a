{"items":[{"number":1,"outcome":{"kind":"drawn","judge":"b","deck":1,"skipped":[]},"conflicted":[],"filing":{"case_type":"civil","plaintiffs":["Al"],"defendants":["O'Neil, J. R."],"lawyers":[]},"entered":{"by":"tia","at":"2027-01-07T23:39:44.233Z"}},{"number":2,"outcome":{"kind":"drawn","judge":"a","deck":1,"skipped":[]},"conflicted":[],"filing":{"case_type":"civil","plaintiffs":["Bo"],"defendants":["Zed™"],"lawyers":[]},"entered":{"by":"tia","at":"2027-01-07T23:39:44.233Z"}},{"number":3,"outcome":{"kind":"drawn","judge":"a","deck":1,"skipped":[]},"conflicted":[],"filing":{"case_type":"civil","plaintiffs":["Cy"],"defendants":["™"],"lawyers":[]},"entered":{"by":"tia","at":"2027-01-07T23:39:44.234Z"}}],"next":null}