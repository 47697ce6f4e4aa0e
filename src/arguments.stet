// The command line. The comments beside cases and fields are its help.
import cli { Cli }
import ./names { Name }
import ./parcels { Harm, Minutes, MinutesAgo, OfferNumber, Reason, Storage, Verdict }
import ./stations { Kind }

// Passes chilled parcels between the stations that share FOLDER, by offer and acceptance.
pub data Arguments { folder: cli.File, command: Command }

pub Arguments is Cli { folder as "FOLDER", command as "COMMAND" }

pub type Command =
  | register(Register)            // add a depot, a van or an inspection station
  | intake(Intake)                // become the first keeper of new parcels
  | move(Move)                    // move parcels into or out of cold storage
  | offer(Offer)                  // offer a cage of parcels to another station
  | accept(Accept)                // become the keeper of some or all of an offer's parcels
  | cancel(Cancel)                // withdraw some or all of an offer's parcels
  | decline(Decline)              // turn down some or all of an offer's parcels
  | found(Found)                  // report that stray or missing parcels have turned up here
  | hold(Hold)                    // report parcels as warmed or damaged, so that they're inspected
  | deliver(Deliver)              // record that customers have taken parcels
  | inspect(Inspect)              // pass or discard parcels, which ends any hold
  | write_off(WriteOff)           // give parcels up as lost, until they're found
  | history(History)              // print who has kept parcels, and how long they were warm
  | loading(Loading)              // print a station's parcels, with the least warm time left first
  | discrepancies(Discrepancies)  // print the parcels that need attention
  | watch(station: Name)          // follow a station's handovers, with warnings about warm time

pub type Parcels = List<Name> where it.size > 0

pub data Register { name: Name, kind: Kind }

pub Register is Cli { name as "STATION", kind as "--kind" }

pub data Intake {
  station: Name,
  allowance: Minutes,  // how long each parcel may be warm in all
  storage: Storage,
  parcels: Parcels,
}

pub Intake is Cli {
  station as "--as STATION"
  allowance as "--allowance MINUTES"
  storage as "--into"
  parcels as "PARCEL"
}

pub data Move {
  station: Name,
  storage: Storage,
  ago: MinutesAgo?,  // they left cold storage this long ago, and have been out since
  parcels: Parcels,
} where ago is none or storage is :warm, "--ago needs --into warm"

pub Move is Cli {
  station as "--as STATION"
  storage as "--into"
  ago as "--ago MINUTES"
  parcels as "PARCEL"
}

pub data Offer {
  station: Name,
  receiver: Name,
  cage: Name,
  wait: Wait?,  // wait this long for the answer, or until Ctrl-C, and then cancel what's still open
  parcels: Parcels,
}

pub type Wait = Duration where it >= 0s

pub Offer is Cli {
  station as "--as STATION"
  receiver as "--to STATION"
  cage as "--cage LABEL"
  wait as "--wait DURATION"
  parcels as "PARCEL"
}

pub data Accept { station: Name, storage: Storage, number: OfferNumber, parcels: List<Name> }

pub Accept is Cli {
  station as "--as STATION"
  storage as "--into"
  number as "OFFER"
  parcels as "PARCEL"
}

pub data Cancel { station: Name, number: OfferNumber, parcels: List<Name> }

pub Cancel is Cli {
  station as "--as STATION", number as "OFFER", parcels as "PARCEL"
}

pub data Decline { station: Name, reason: Reason, number: OfferNumber, parcels: List<Name> }

pub Decline is Cli {
  station as "--as STATION"
  reason as "--reason"
  number as "OFFER"
  parcels as "PARCEL"
}

pub data Found {
  station: Name,
  storage: Storage,  // how the parcels are stored from now on
  parcels: Parcels,
}

pub Found is Cli {
  station as "--as STATION", storage as "--into", parcels as "PARCEL"
}

pub data Hold { station: Name, harm: Harm, parcels: Parcels }

pub Hold is Cli {
  station as "--as STATION", harm as "--reason", parcels as "PARCEL"
}

pub data Deliver { station: Name, parcels: Parcels }

pub Deliver is Cli { station as "--as STATION", parcels as "PARCEL" }

pub data Inspect { station: Name, verdict: Verdict, parcels: Parcels }

pub Inspect is Cli {
  station as "--as STATION", verdict as "--verdict", parcels as "PARCEL"
}

pub data WriteOff { station: Name, parcels: Parcels }

pub WriteOff is Cli { station as "--as STATION", parcels as "PARCEL" }

pub data History {
  at: Moment?,  // stop at this time, such as 2027-01-08T06:30:00+09:00
  parcels: Parcels,
}

pub History is Cli { at as "--at TIME", parcels as "PARCEL" }

pub data Loading {
  keeper: Name,
  receiver: Name?,  // list only what's offered to this station
}

pub Loading is Cli { keeper as "STATION", receiver as "--to STATION" }

pub data Discrepancies {
  patience: Minutes = 15,  // how long an offer may go unanswered
}

pub Discrepancies is Cli { patience as "--patience MINUTES" }
