{"items":[{"number":1,"outcome":{"kind":"drawn","judge":"c","deck":1,"skipped":[]},"conflicted":[],"filing":{"case_type":"civil","plaintiffs":["Bank"],"defendants":["Ann Lee","MERS"],"lawyers":[]},"entered":{"by":"tia","at":"2027-01-07T16:51:01.939Z"}},{"number":2,"outcome":{"kind":"related","judge":"c","earlier_case":1},"conflicted":[],"filing":{"case_type":"civil","plaintiffs":["Bank"],"defendants":["Bo Ray","MERS"],"lawyers":[]},"entered":{"by":"tia","at":"2027-01-07T16:51:01.940Z"}}],"next":null}