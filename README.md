# closeness
A Stet package that builds one hierarchy from partial trees and from answers to "which of these three is the odd one out?".
