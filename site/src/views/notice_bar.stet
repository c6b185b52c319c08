// The notices that Stet shows by itself, such as when something can't be saved.
