// train KIND > FILE
//
// Makes new weights for one kind of game, starting from those that are in weights/. They
// change only the time that a search takes, and never an answer. After a change to the features or
// to the search for tricks, train each kind again:
//
//     stet build train/main.stet -o tmp/train
//     tmp/train suit-or-trump --deals 1500 --generations 4 > tmp/new.bin &&
//       mv tmp/new.bin weights/suit_or_trump.bin
//
// That takes a few minutes. If the number of features has changed, start from a file of zeros with
// 16 bytes for each. Time the result, since runs differ by a tenth or so.
import cli
import io
import parallel
import /src/tricks/features
import /src/tricks/policy { Kind, Policy }
import ./fitting
import ./sampling { Example }

type DealCount = Int where 1 <= it <= 1 << 56  // A Size, but not 0.

// Trains the networks that order the cards, and prints their weights.
data Options {
  kind: Kind,
  deals: DealCount = 1000,  // how many random deals to search in each generation
  generations: Size = 3,    // how many times to search with the latest weights, and fit new ones
  seed: Int = 0,
}

Options is cli.Cli { kind as "KIND" }

fn main() -> u8 {
  options = cli.read<Options>("train") catch e { return cli.report(e) }
  var weights = copy options.kind.weights(), leads = List<Example>(), replies = List<Example>()
  for generation in 0..options.generations {
    latest = Policy.from_bytes(options.kind, weights)
    found = parallel.filled_by(options.deals, deal => {
      sampling.examples(options.kind, latest, options.seed, generation * options.deals + deal)
    })

    for examples in take found {
      for example in take examples {
        if example.is_lead { leads.push(example) } else { replies.push(example) }
      }
    }

    if leads.is_empty() or replies.is_empty() {
      return cli.report(cli.invalid("train", "--deals is too low to give anything to train on"))
    }

    Log.line("fitting {leads.size} leads and {replies.size} replies")
    (for_leads, for_replies) = parallel.both_complete(
      () => fitting.fit(leads, features.lead_count),
      () => fitting.fit(replies, features.reply_count),
    )

    weights = for_leads + for_replies
  }

  io.write_stdout(weights) catch e { return io.report(3, "train: {e}") }
  0
}
