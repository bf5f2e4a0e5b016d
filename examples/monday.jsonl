{"at":"2027-01-11T06:00:00Z","type":"substitute","name":"ann","qualifications":["maths","physics"],"available":[{"start":"2027-01-11T08:00:00Z","end":"2027-01-11T16:00:00Z"}]}
{"at":"2027-01-11T06:00:00Z","type":"substitute","name":"bob","qualifications":["maths"],"available":[{"start":"2027-01-11T08:00:00Z","end":"2027-01-11T13:00:00Z"}]}
{"at":"2027-01-11T06:00:00Z","type":"substitute","name":"cat","qualifications":["physics","french"],"available":[{"start":"2027-01-11T08:00:00Z","end":"2027-01-11T16:00:00Z"}]}

{"at":"2027-01-11T06:30:00Z","type":"absence","id":"7b-maths","start":"2027-01-11T09:00:00Z","end":"2027-01-11T12:00:00Z","needs":["maths"],"preferred":["ann"]}
{"at":"2027-01-11T06:35:00Z","type":"absence","id":"9a-physics","start":"2027-01-11T11:00:00Z","end":"2027-01-11T15:00:00Z","needs":["physics"]}
{"at":"2027-01-11T06:45:00Z","type":"accept","absence":"7b-maths","name":"bob"}
{"at":"2027-01-11T06:45:00Z","type":"accept","absence":"9a-physics","name":"ann"}
{"at":"2027-01-11T06:45:00Z","type":"accept","absence":"7b-maths","name":"ann"}
{"at":"2027-01-11T06:50:00Z","type":"accept","absence":"9a-physics","name":"cat"}
{"at":"2027-01-11T07:00:00Z","type":"absence","id":"8c-french","start":"2027-01-11T13:00:00Z","end":"2027-01-11T14:00:00Z","needs":["french"]}
{"at":"2027-01-11T07:30:00Z","type":"back_out","absence":"7b-maths","name":"ann"}
{"at":"2027-01-11T07:32:00Z","type":"accept","absence":"7b-maths","name":"bob","offer":2}
{"at":"2027-01-11T16:00:00Z","type":"tick"}
