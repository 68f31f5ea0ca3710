// The hair from `from` millimeters from the root up to `to`, which isn't included. It may reach
// past the tip, where it touches nothing.
pub data Span { from: Size, to: Size } where from <= to
