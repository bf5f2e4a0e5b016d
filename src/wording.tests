const to_ann = OfferId { absence: "7b", person: "ann", number: 2 }

fn words(message: Message) -> Text {
  message_line(Moment.epoch(), message).trim_prefix("1970-01-01T00:00:00Z  ")
}

fn answer_words(answer: Answer) -> Text {
  words(:answer(to_ann, answer)).trim_prefix("to ann, 7b offer 2: ")
}

test answer_words {
  :already_yours                          => "you're confirmed, and stay so unless you back out"
  :yours_under(3)                         => "you're confirmed under offer 3, and stay so unless you back out of that one"
  :declined                               => "you've declined"
  :backed_out                             => "you've backed out"
  :already_over                           => "it's over, so you can't back out"
  :replaced                               => "a newer offer has replaced this one"
  :no_such_offer                          => "there's no such offer"
  :withdrawn(:filled)                     => "no longer open, as someone else took it"
  :withdrawn(:expired)                    => "no longer open, as its deadline has passed"
  :withdrawn(:canceled)                   => "no longer open, as the absence was canceled"
  :withdrawn(:ineligible(:not_qualified)) => "no longer open, as you were not qualified for it"
  :withdrawn(:ineligible(:not_available)) => "no longer open, as you were not available at that time"
}

test "a withdrawal and a doubt each name their obstacle" {
  expect words(:withdrawal(to_ann, :ineligible(:already_booked)))
    == "to ann, 7b offer 2: withdrawn, as you were booked for another absence at that time"
  expect words(:holder_in_doubt("7b", "ann", :not_qualified))
    == "to the office, 7b: ann still holds it, but is not qualified for it"
}
