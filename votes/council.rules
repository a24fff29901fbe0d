# Rules for deciding forge.vote. With no quorum line, four of the seven members have to vote.
member: ann
member: bo
member: cy
member: dee
member: eli
member: fay
member: gus
chair: ann
needs: forgejo 3/4
