// Pairs ride requests into shared trips that keep both passengers' limits.

pub module

import ./request

pub type Coordinate = request.Coordinate
pub type Time = request.Time
pub type Detour = request.Detour
pub type Seats = request.Seats
pub type Pace = request.Pace
pub type Price = request.Price
pub type Point = request.Point
pub type Request = request.Request
pub type InvalidRequest = request.InvalidRequest
pub type Service = request.Service
