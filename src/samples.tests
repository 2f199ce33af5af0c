// Parts of logs that tests are written with.

pub const names = "rpm,load,coolant_c,fuel_status,stft1,ltft1\n"
pub const lean_idle = "800,20,90,2,9,10\n810,21,90,2,7,10\n".repeat(10)

// Twenty rows, in which T is the row's number, and @ is -1 and 1 in turn.
pub fn rows_like(row: Str) -> Text {
  List
    .filled_by(20, at => row.replace("T", "{at + 1}").replace("@", "{at % 2 * 2 - 1}") + "\n")
    .join("")
}

pub const timed_names = "time,rpm,load,ect_c,stft1,ltft1"

// A header and a reading of each form, and whether they're merged.
pub const log_starts: List<(Text, Bool)> = [
  ("{timed_names}\n1,800,20,90,1,2\n", false),
  ("{timed_names}\n1,800,20,90,1,2\n", true),
  ("time,pid,value\n1,ect_c,90\n1,rpm,800\n1,load,20\n1,ltft1,2\n1,stft1,1\n", true),
]

pub const all_names = "rpm,load,coolant_c,fuel_status,stft1,ltft1,stft2,ltft2"
