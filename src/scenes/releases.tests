// Data folders that earlier releases wrote, for a scene to start from. Never edit or replace one.

// The first release wrote this one, with `address_rules` active. Order a went to
// "P.O. Box 5, Leeds" and was labeled fraudulent. Then order b went to "PO Box 5, Leeds" with the
// token tok_b. Both were accepted.
pub const first_release_data: [(Str, [u8])] = embed "../../test/first-release/"

// The second release wrote this one, with `address_rules` active. Each of its nine orders went to
// an address of its own, with unusual characters in it, and was labeled fraudulent.
pub const second_release_data: [(Str, [u8])] = embed "../../test/second-release/"

// The third release wrote this one, with `address_rules` active. Order a went to "12 High St" and
// was labeled fraudulent. Order b went there with a zero-width space, and had the token tok_b.
// Order c's details were all blank. All three were accepted.
pub const third_release_data: [(Str, [u8])] = embed "../../test/third-release/"

// The fourth release wrote this one, with `locker_rules` active. Five accounts each sent an order
// to "Locker 7", and the first, old-0, was labeled fraudulent.
pub const fourth_release_data: [(Str, [u8])] = embed "../../test/fourth-release/"

// The fifth release wrote this one, with rules on the amount. Di's order was declined, Ed's held
// and Flo's accepted. Then "Locker 7" was marked public, and Gus's was declined. All four went
// there.
pub const fifth_release_data: [(Str, [u8])] = embed "../../test/fifth-release/"

// The sixth release wrote this one. Its clock was set back two hours after old-0, and put right
// before old-4. The first scorecard has "large" and "retry", and the second holds an order whose
// group had another account within the hour. "Locker 7" was marked public before old-3.
pub const sixth_release_data: [(Str, [u8])] = embed "../../test/sixth-release/"

// The seventh release wrote this one, with `locker_rules` active. Ann's order to "Locker 7" was
// labeled fraudulent. Bo's went there too, and shared the token "wallet" with Cy's to "2 Elm St".
// Then the locker and the token were marked public, and Bo sent an order to "2 Elm St".
pub const seventh_release_data: [(Str, [u8])] = embed "../../test/seventh-release/"
