import ./notation { starred }

expect full_text(starred("It *will*\nnot")) == "It will not"

expect spoken_text(starred("It *will* not\n*work well*.")) == "will work well"
expect spoken_text(starred("*U*nited *S*tates")) == "U S"
expect spoken_text(starred("*do*es*n’t*")) == "don’t"
expect spoken_text(starred("*cost*s—*benefit*")) == "cost benefit"
expect spoken_text(starred("nothing * *")) == ""

// Closing up these gaps would make a number that the source doesn't have.
expect spoken_text(starred("*1*.*5* or *2*0*4*")) == "1 5 2 4"

expect spoken_words("Costs—all $5 of them — aren't well-known.").size == 7
