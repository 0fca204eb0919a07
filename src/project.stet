// Scans a project's files, a batch on each core. Each file's text is dropped once it has been
// scanned, and only its spellings and a few bytes about their places are kept.
import cores
import ./batch { Batch, Scanner }
import ./name_list { NameList }
import ./rules { Rules }
import ./sounds { are_hashes }
import ./speech
import ./sources { Listing, Source, Trouble }
import ./spellings { Spellings, are_different }
import ./survey { Survey }

// `hashes` has each name's `speech.hash`. `troubles` has the files that were listed, but couldn't
// be read.
pub data Project { names: NameList, hashes: List<u32>, survey: Survey, troubles: List<Trouble> }

data Progress { names: Spellings, hashes: List<u32>, survey: Survey, troubles: List<Trouble> }

// Whether the hashes and the pairs so far are right for these rules.
spec fn Progress.follows(self, rules: Rules) -> Bool {
  opaque

  @survey.forms == speech.forms(@names.list, rules)
    and are_hashes(@hashes, @survey.forms)
    and @survey.has_true_pairs()
}

// A core takes about this many bytes of files at once.
const batch_bytes = 1 << 20

// These only choose the sizes that tables start with. Real code has about one new name in this many
// bytes of a batch, and fewer in a whole project. A large guess could waste a lot of memory.
const batch_bytes_per_name = 128
const project_bytes_per_name = 512
const largest_guess = 1 << 19

pub fn scan(listing: Listing, rules: Rules, target_bytes: Size = batch_bytes) -> Project {
  claim are_different(result.names.spelled)
  claim result.survey.forms == speech.forms(result.names, rules) and result.survey.has_true_pairs()
  claim are_hashes(result.hashes, speech.forms(result.names, rules))

  plans = plan_batches(listing.sources, target_bytes)
  room = min(plans.sum(plan => plan.bytes) / project_bytes_per_name, largest_guess)
  start = Progress { names: Spellings.new(room), hashes: [], survey: Survey.new(), troubles: [] }
  same_rules: ProofOnly<Rules> = proof_only(rules)
  progress = cores.fold(
    plans,
    :in_order,
    start,
    plan => scan_batch(listing, plan, rules),
    (edit so_far, take scanned) => so_far.add(scanned.0, scanned.1, same_rules),
  )

  prove progress.follows(rules)
  Progress { names, hashes, survey, troubles } = take progress
  Project { names: names.into_list(), hashes, survey, troubles }
}

// A batch's files are those from `first` up to `end`. `bytes` is only a guide.
data Plan { first: Size, end: Size, bytes: Size }

fn plan_batches(sources: [Source], target_bytes: Size) -> List<Plan> {
  var plans = List<Plan>(), first = 0, bytes = 0
  for index, source in sources {
    bytes += min(source.size, target_bytes)
    if bytes >= target_bytes or index + 1 == sources.size {
      plans.push(Plan { first, end: index + 1, bytes })
      (first, bytes) = (index + 1, 0)
    }
  }

  plans
}

fn scan_batch(listing: Listing, plan: Plan, rules: Rules) -> (Batch, List<Trouble>) {
  claim result.0.forms == speech.forms(result.0.names, rules)

  var scanner = Scanner.new(plan.bytes / batch_bytes_per_name), troubles = List<Trouble>()
  for file in plan.first..plan.end {
    text = listing.read(file) catch trouble {
      troubles.push(trouble)
      continue
    }

    source = listing.sources[file]
    scanner.scan(file, source.folder, text, source.language, rules)
  }

  (scanner.finish(), troubles)
}

fn Progress.add(edit self, batch: Batch, troubles: [Trouble], rules: ProofOnly<Rules>) {
  spec fits = (old self).follows(rules) and batch.forms == speech.forms(batch.names, rules)

  // This is a condition, and not a requirement, since a fold's closure knows nothing of its caller.
  claim if fits { @follows(rules) }

  known = @hashes.size
  positions = @names.add_all(batch.names)
  spec forms = speech.forms(@names.list, rules)
  @hashes.grow_to(@names.count(), 0)
  for index, position in positions {
    invariant if fits {
      @hashes.size == forms.size
        and (every at in 0..known { @hashes[at] == speech.hash_of(forms[at]) })
        and every done in 0..index {
          @hashes[positions[done]] == speech.hash_of(forms[positions[done]])
        }
    }

    if position >= known { @hashes[position] = batch.hashes[index] }
  }

  @survey.add(batch, positions, proof_only(forms))
  @troubles.extend(troubles)
}
