# Every option loses to some other one.
vote: Where should the code live?
options: forgejo, gitlab, github, sourcehut, discuss
ann: forgejo > gitlab > discuss > sourcehut > github
bo: forgejo > gitlab > discuss > sourcehut > github
cy: forgejo > gitlab > discuss > sourcehut > github
dee: sourcehut > github > gitlab > forgejo > discuss
eli: sourcehut > github > gitlab > forgejo > discuss
fay: discuss > github > sourcehut > forgejo > gitlab
gus: discuss > github > sourcehut > forgejo > gitlab
