// Decodes and calibrates measurements that are written in a base below two.

pub module

import ./fixed

pub type Fixed = fixed.Fixed
