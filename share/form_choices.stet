// Something to choose in a form, such as a block, a grower, a market or a consignment.
pub data Choice { key id: Text, name: Text }
