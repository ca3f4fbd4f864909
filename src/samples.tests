// Dialogs that store the data which session.tests and main.tests both start from.

// As SCHEMA lists them.
pub const staff_chains: List<Text> = [
  "DEFINE CHAIN STAFF OWNER DEPT MEMBER EMP MANDATORY AUTOMATIC"
    + " ORDER ASCENDING NAME DESCENDING GRADE DUPLICATES FIRST",
  "DEFINE CHAIN DESKS OWNER DEPT MEMBER EMP OPTIONAL AUTOMATIC"
    + " ORDER ASCENDING DESK DUPLICATES NOT ALLOWED",
]

// STAFF has EMP#3, #4, #5, #2 and #6, and DESKS has them in the order they were stored.
pub const department: Text = """
  DEFINE RECORD dept no:NUMBER KEY no
  DEFINE RECORD emp name:TEXT grade:NUMBER desk:NUMBER
  {staff_chains.join("\n").lower_ascii()}
  STORE dept no=1                       => OK DEPT#1
  STORE emp name="Lee" grade=3 desk=10  => OK EMP#2
  STORE emp name="Cho" grade=1 desk=20  => OK EMP#3
  STORE emp name="Lee" grade=7 desk=30  => OK EMP#4
  STORE emp name="Lee" grade=3 desk=40  => OK EMP#5
  STORE emp name="Roy" grade=3 desk=50  => OK EMP#6
  """

// REP#1 has CUSTOMER#2, with ORDER#4 and ORDER#3, and CUSTOMER#5, with ORDER#6.
pub const sales: Text = """
  DEFINE RECORD rep name:TEXT
  DEFINE RECORD customer no:NUMBER KEY no
  DEFINE RECORD order no:NUMBER KEY no
  DEFINE CHAIN accounts OWNER rep MEMBER customer OPTIONAL AUTOMATIC ORDER LAST
  DEFINE CHAIN orders OWNER customer MEMBER order MANDATORY AUTOMATIC ORDER ASCENDING no DUPLICATES NOT ALLOWED
  STORE rep name="Kim"  => OK REP#1
  STORE customer no=1   => OK CUSTOMER#2
  STORE order no=20     => OK ORDER#3
  STORE order no=10     => OK ORDER#4
  STORE customer no=2   => OK CUSTOMER#5
  STORE order no=30     => OK ORDER#6
  """
