// What happens on the line, as it happens.
import io
import ./grams { Grams }
import ./weigher { Bagger, Verdict }

pub type Event =
  | filled(hopper: Size, weight: Grams)
  | filled_from_belt(hopper: Size, weight: Grams)
  | settled(hopper: Size)
  | held_out(bagger: Bagger, giveaway: Grams)
  | chose(bagger: Bagger, hoppers: List<Size>)
  | released(hopper: Size)
  | stuck(hopper: Size)
  | freed(hopper: Size)
  | discarded(hopper: Size, weight: Grams)
  | discarded_from_belt(weight: Grams)
  | dumped(hopper: Size, weight: Grams)
  | sent_back(hopper: Size, weight: Grams)
  | sealed(bagger: Bagger, weight: Grams, verdict: Verdict)

pub port Events {
  record(time: Duration, event: Event) fails io.Error  // A failure stops the line.
}
