import ./method { Rate }
import ./wording

// Why a line was refused. The client gets "error", the case's name and its advice.
pub type Refusal =
  | sign_in
  | bad_name
  | name_taken
  | bad_code
  | bad_token
  | try_later
  | unknown_command
  | teacher_only
  | bad_household
  | bad_income
  | round_full
  | student_only
  | bad_method(command: Text)
  | bad_rate
  | bad_step
  | bad_seed
  | census
  | rate_too_high(max_rate: Rate)
  | already_sampling
  | class_full
  | empty_round
  | cut_short(households: Size)
  | no_results
  | not_subscribed
  | still_hidden
  | no_memory
  | bad_times
  | too_many_times(most: Int)

table advice(refusal: Refusal) -> Text {
  :sign_in                 => "begin with: join NAME, or teach TOKEN"
  :bad_name                => "a name is 1 to 32 of a-z, 0-9, - and _"
  :name_taken              => "someone with that name is connected"
  :bad_code                => "write: join NAME CODE, with the name and the code that your teacher gave you"
  :bad_token               => "that isn't a teacher's token"
  :try_later               => "too many wrong tokens or codes"
  :unknown_command         => "the commands are subscribe, status, results, explain, repeat, sample, publish and end"
  :teacher_only            => "only a teacher can do that"
  :bad_household           => "write: publish NEIGHBORHOOD low|middle|high INCOME"
  :bad_income              => "an income is a whole number from 0 to 1000000000"
  :round_full              => "a round has at most 100000 households"
  :student_only            => "only a student can do that"
  :bad_method(command)     => "write: {command} random 10%, systematic 10, cluster 25%, or stratified low=5% middle=10% high=50%"
  :bad_rate                => "a rate is from 0.01% to 100%, with at most two decimals"
  :bad_step                => "a step is a whole number from 2 to 10000"
  :bad_seed                => "a seed is a whole number from 0 to 9223372036854775807"
  :census                  => "taking every household would give away the true average"
  :rate_too_high(max_rate) => "no household's chance may be above the teacher's limit of {wording.percent(max_rate)}"
  :already_sampling        => "your sample has begun, so wait for the next round"
  :class_full              => "a round has at most 500 subscribers"
  :empty_round             => "a round with no households has no average"
  :cut_short(households)   => "a teacher's connection broke, and the round has households={households}, so publish the rest or send end again"
  :no_results              => "ask about one of the last 8 rounds that have ended, as in results N or explain round=N"
  :not_subscribed          => "write: explain NAME or sample NAME, for a student who subscribed in that round"
  :still_hidden            => "someone else's sample is hidden until its round ends, so wait or give an earlier round=N"
  :no_memory               => "the broker has no memory to spare for a table, so ask again later"
  :bad_times               => "times is a whole number from 1 to 10000"
  :too_many_times(most)    => "for a round with that many households, times is at most {most}"
}

pub fn Refusal.line(self) -> Text { "error {@name}: {advice(self)}\n" }
