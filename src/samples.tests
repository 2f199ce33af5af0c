// Parts of logs that tests are written with.

pub const names = "rpm,load,coolant_c,fuel_status,stft1,ltft1\n"
pub const lean_idle = "800,20,90,2,9,10\n810,21,90,2,7,10\n".repeat(10)

// Twenty rows, in which T is the row's number, and @ is -1 and 1 in turn.
pub fn rows_like(row: Str) -> Text {
  List
    .filled_by(20, at => row.replace("T", "{at + 1}").replace("@", "{at % 2 * 2 - 1}") + "\n")
    .join("")
}
