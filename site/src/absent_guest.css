.give-seat { height: auto; padding-block: .45rem; white-space: normal; overflow-wrap: anywhere }
