// Decodes and calibrates measurements that are written in a base below two.

pub module

import ./calibration
import ./decoder
import ./fixed
import ./readings
import ./sensor
import ./weights

pub type Fixed = fixed.Fixed
pub type Position = weights.Position
pub type PositionCount = weights.PositionCount
pub type Weights = weights.Weights
pub type InvalidWeights = weights.InvalidWeights
pub type Gap = weights.Gap
pub type Decoder = decoder.Decoder
pub type StrayBits = decoder.StrayBits
pub type NoCodes = decoder.NoCodes
pub type Sensor = sensor.Sensor
pub type Mismatch = sensor.Mismatch
pub type Reading = readings.Reading
pub type Calibration = calibration.Calibration
pub type Refusal = calibration.Refusal
pub type NoiseGain = calibration.NoiseGain
pub type Tolerance = calibration.Tolerance
pub type Screened = calibration.Screened
pub type WrongReading = calibration.WrongReading
pub type Inconsistent = calibration.Inconsistent
