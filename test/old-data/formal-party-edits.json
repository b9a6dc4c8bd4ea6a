{"items":[{"made":{"by":"reg","at":"2027-01-07T16:51:01.930Z"},"judge":{"id":"a","name":"Judge a","duty":"full","conflicts":[]}},{"made":{"by":"reg","at":"2027-01-07T16:51:01.931Z"},"judge":{"id":"b","name":"Judge b","duty":"full","conflicts":[]}},{"made":{"by":"reg","at":"2027-01-07T16:51:01.931Z"},"judge":{"id":"c","name":"Judge c","duty":"full","conflicts":[]}}],"next":null}